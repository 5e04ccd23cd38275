// The six flights take one night, from sunset to sunrise, and each has its own light.
import ../rules/level { Level }

pub table Light | ground: Str | wall: Str | roof: Str | leaf: Str | haze: Str {
  sunset        | "#4b2748"   | "#6d3853" | "#94505c" | "#14262f" | "rgb(255 130 80 / 0.34)"
  dusk          | "#2f2050"   | "#452d69" | "#614283" | "#0f1f36" | "rgb(240 110 170 / 0.24)"
  moonrise      | "#16224a"   | "#223566" | "#365088" | "#102c40" | "rgb(130 180 255 / 0.22)"
  dust          | "#43292c"   | "#613d35" | "#85573f" | "#15241c" | "rgb(240 170 90 / 0.3)"
  midnight      | "#0e2433"   | "#173a4b" | "#245565" | "#0a2f2e" | "rgb(80 220 200 / 0.15)"
  sunrise       | "#44396a"   | "#64507f" | "#906c92" | "#15304a" | "rgb(255 200 140 / 0.42)"
}

pub table light_of(level: Level) -> Light {
  :palace_gate => :sunset
  :alleys      => :dusk
  :needle      => :moonrise
  :simoom      => :dust
  :labyrinth   => :midnight
  :dawn        => :sunrise
}
