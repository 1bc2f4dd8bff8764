// The ropes that the player can choose between.
import ./physics/material { Material, heavy_rope, light_cord }

pub table RopeKind | label: Str {
  heavy            | "Heavy rope"
  light            | "Light cord"
}

pub table RopeKind.material(self) -> Material {
  :heavy => heavy_rope
  :light => light_cord
}
