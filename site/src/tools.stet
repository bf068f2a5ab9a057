// The things that a person can pick up, and the hand that holds one.
import shading { Vec2 }
import ./ground/material { Material }
import ./models { Kind }

pub type Tool = thump | drain | tamp | soil(Material) | water | dig | model(Kind)

// A press keeps to what it began in, so a heap that's poured up to the pointer isn't then painted.
pub type Press = in_air | in_ground

// `press` is none while the hand is only hovering.
pub data Hand { at: Vec2, press: Press? = none }
