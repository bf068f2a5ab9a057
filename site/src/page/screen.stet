// Moves the session on 60 times a second, and has it drawn.
import browser
import gpu
import graphics
import ../draw/painter { Painter }
import ../experiment { Command }
import ../shaking { step_seconds }
import ./session

// A hidden tab gets no frames, and a slow machine gets few, so there's a limit to catching up.
const longest_frame_seconds: F32 = 0.11

pub var has_gpu: Bool? = none

var tank_canvas: HTMLCanvasElement? = none
var lens_canvas: HTMLCanvasElement? = none

pub fn draw_tank_on(canvas: HTMLCanvasElement) { @tank_canvas = canvas }

pub fn draw_lens_on(canvas: HTMLCanvasElement) { @lens_canvas = canvas }

// A tank that's been brought back is scrolled into view, since its row may be far below it. A
// command that's waiting for the person's answer hasn't done anything yet.
pub fn show_outcome(command: Command) {
  if command is :bring_back(_) and session.pending is none { scroll_to_tank() }
}

// This waits for the page to be drawn, since a question that's closing takes the focus back to its
// button, and the board above the tank may change its height.
action scroll_to_tank() {
  restart if running

  await next_draw()
  Window.scroll_into_view("tank")
}

// A browser may take its GPU away, as after a long sleep, and then have none for a while.
task find_gpu {
  loop {
    @has_gpu = await gpu.start()
    if @has_gpu == true {
      await gpu.lost()
      @has_gpu = none
    }

    await sleep(2s)
  }
}

task play {
  run while @has_gpu == true and @tank_canvas is some(tank) and @lens_canvas is some(lens)

  var painter = Painter()
  var last_frame = await Window.next_frame(), unspent = step_seconds / 4
  loop {
    now = await Window.next_frame()
    seconds = min(F32((now - last_frame) / 1000.0), longest_frame_seconds)
    last_frame = now
    unspent += seconds
    while unspent >= step_seconds {
      session.advance()
      unspent -= step_seconds
    }

    graphics.resize_to_display(tank)
    graphics.resize_to_display(lens)
    painter.catch_up(session.experiment, seconds)
    painter.draw_tank(tank, session.experiment)
    painter.draw_lens(lens, session.experiment)
  }
}
