// The buttons.
import icons { Icon }
import ../scenes { Scene }
import ../shaking { Strength }
import ../tools { Tool }
import ./session

pub view SceneButtons() {
  <div class="segmented" role="group" aria-label="Prepared tanks">
    for scene in Scene.all {
      <button
        aria-pressed={session.experiment.state.scene == scene}
        on.click={session.send(:choose(scene))}
      >
        {scene.title}
      </button>
    }
  </div>
}

pub view LessonButton() {
  live is_on = session.lesson is not none

  <button
    class="lesson"
    on.click={if @is_on { session.stop_lesson() } else { session.start_lesson() }}
  >
    if @is_on {
      <Icon name={icons.hand}/>"Let me try"
    } else {
      <Icon name={icons.graduation_cap}/>"Watch the lesson"
    }
  </button>
}

pub view QuakeButtons() {
  <div class="quake">
    <div class="segmented" role="group" aria-label="Strength of the quake">
      for strength in Strength.all {
        <button
          aria-pressed={session.experiment.strength == strength}
          on.click={session.send(:set_strength(strength))}
        >
          {strength.title}
        </button>
      }
    </div>
    <button
      class="primary"
      disabled={not session.experiment.can_shake()}
      on.click={session.send(:shake)}
    >
      <Icon name={icons.activity}/>"Shake"
    </button>
    <button disabled={not session.experiment.can_rebuild()} on.click={session.send(:rebuild)}>
      <Icon name={icons.rotate_ccw}/>"Rebuild"
    </button>
  </div>
}

pub view ToolButtons() {
  claim before session.send(command) { command is :pick(_) }

  <div class="tools" role="group" aria-label="Tools">
    <ToolButton tool={:thump}><Icon name={icons.hand_fist}/>"Thump"</ToolButton>
    <ToolButton tool={:drain}><Icon name={icons.arrow_up_from_line}/>"Gravel drain"</ToolButton>
    <ToolButton tool={:tamp}><Icon name={icons.stamp}/>"Tamp"</ToolButton>
    <hr/>
    <ToolButton tool={:soil(:loose_sand)}><i class="swatch loose"></i>"Loose sand"</ToolButton>
    <ToolButton tool={:soil(:packed_sand)}><i class="swatch packed"></i>"Packed sand"</ToolButton>
    <ToolButton tool={:soil(:clay)}><i class="swatch clay"></i>"Clay"</ToolButton>
    <ToolButton tool={:water}><i class="swatch water"></i>"Water"</ToolButton>
    <ToolButton tool={:dig}><Icon name={icons.shovel}/>"Dig"</ToolButton>
    <hr/>
    <ToolButton tool={:model(:house)}><Icon name={icons.house}/>"House"</ToolButton>
    <ToolButton tool={:model(:tower)}><Icon name={icons.building}/>"Tower"</ToolButton>
    <ToolButton tool={:model(:tree)}><Icon name={icons.tree_deciduous}/>"Tree"</ToolButton>
    <ToolButton tool={:model(:pipe)}><Icon name={icons.circle_dot}/>"Pipe"</ToolButton>
  </div>
}

view ToolButton(tool: Tool, children: view()) {
  <button
    class="ghost"
    aria-pressed={session.experiment.tool == tool}
    on.click={session.send(:pick(tool))}
  >
    children()
  </button>
}

pub view UndoButton() {
  claim before session.send(command) { command is :undo }

  <button class="undo" disabled={not session.experiment.can_undo()} on.click={session.send(:undo)}>
    <Icon name={icons.undo_2}/>"Undo"
  </button>
}
