// The things that a person can pick up, and the hand that holds one.
import shading { Vec2 }
import ./ground/material { Material }
import ./models { Kind }

pub type Tool = thump | drain | tamp | soil(Material) | water | dig | model(Kind)

// Every tool but Thump builds. Drains and tamping are remedies, which a pupil tries between two
// trials, and the rest alter the tank.
pub fn Tool.alters(self) -> Bool { self is :soil(_) | :water | :dig | :model(_) }

// A press keeps to what it began in, so a heap that's poured up to the pointer isn't then painted.
pub type Press = in_air | in_ground

// `press` is none while the hand is only hovering.
pub data Hand { at: Vec2, press: Press? = none }
