// The sea and the land. Their shapes are surveyed once into a texture, and colored on each frame.
import gpu
import graphics as g
import shading {
  Camera2d, Rgb, Vec2, abs, floor, fract, noise, rgba, saturate, sin, smoothstep, srgb, vec2,
}
import ../chart/coast { Ground }
import ../chart/islands
import ./colors { foam }

// Everything outside this is deep water.
const surveyed = Camera2d { top_left: vec2(-440, -340), size: vec2(880, 680) }

const deep_water = srgb(0x14506e)
const open_water = srgb(0x1b6c88)
const shallows = srgb(0x3aa3aa)
const shoal = srgb(0x86d3c2)
const sand = srgb(0xe9dcb0)
const rock = srgb(0x8d918c)
const meadow = srgb(0x86ad68)
const pasture = srgb(0x6a9a5e)
const moor = srgb(0xb5ae7c)

const terrace_height: F32 = 4.5

// Each texel has the distance inland, the height, how rocky the ground is, and the water's depth.
pub fn survey() -> g.Texture {
  (green_land, skerries) = (gpu.Buffer.of(islands.green_land), gpu.Buffer.of(islands.skerries))
  sampler = g.Sampler { repeats: false, mipmaps: false }
  g.create_texture_by_drawing(880, 680, shading.transparent, sampler: sampler, (edit pass) => {
    pass.camera = surveyed
    pass.fill_with_alpha(:replace, pixel => {
      at = pixel.position_2d()
      ground = Ground.at(at, green_land.items(), skerries.items())
      (green, bare, coves) = (ground.green, ground.bare, ground.coves)
      inland = max(green, bare)
      hills = (noise(at * 0.055 + 9) - 0.5) * 15 + (noise(at * 0.15) - 0.5) * 4
      banks = (noise(at * 0.016) - 0.5) * 46 + (noise(at * 0.05) - 0.5) * 14
      rockiness = smoothstep(-4, 4, bare - green)
      height = inland * 0.62 + hills * smoothstep(0, 22, inland) + coves * rockiness
      depth = -coast.merged(green, bare * 1.5) + banks * smoothstep(0, -45, inland) - coves
      rgba(ground.drawn_inland(), height, rockiness, depth)
    })
  })
}

fn look_up(survey: g.Texture, at: Vec2) -> shading.Rgba {
  survey.sample((at - surveyed.top_left) / surveyed.size)
}

// `blur` is the width of a pixel, in meters.
pub fn color_at(survey: g.Texture, at: Vec2, time: F32, blur: F32) -> Rgb {
  // Whatever is higher on the sunny side casts its shadow here.
  (here, sunward) = (look_up(survey, at), look_up(survey, at - vec2(0.9, 1.2)))
  var color = shading.black
  if here.r < blur {
    color = sea(at, -here.r, here.a, time, blur) * (1 - smoothstep(-blur, blur, sunward.r) * 0.22)
  }

  if here.r > -blur {
    ground = land(at, here.r, here.g, sunward.g, here.b, blur)
    color = color.mix(ground, smoothstep(-blur, blur, here.r))
  }

  color
}

// The depths are drawn in bands, as on a sea chart.
fn sea(at: Vec2, offshore: F32, depth: F32, time: F32, blur: F32) -> Rgb {
  swell = noise(at * 0.06 + vec2(0.09, 0.05) * time)
  wavering = depth + swell * 2
  water = shoal
    .mix(shallows, banded(wavering, 1, 7, blur))
    .mix(open_water, banded(wavering, 5, 20, blur))
    .mix(deep_water, banded(wavering, 16, 52, blur))

  // Waves roll in toward each shore, and short crests come and go in open water.
  wave = abs(fract(offshore * 0.2 + time * 0.16 + swell * 0.9) - 0.5) * 5
  breakers = smoothstep(0.3 + blur, 0.3 - blur, wave) * smoothstep(8, 1, offshore) * swell
  wash = smoothstep(blur, -blur, offshore - 0.8 - sin(time + swell * 9) * 0.4)
  water.mix(shoal, crests(at, time, blur) * 0.25).mix(foam, saturate(breakers + wash * 0.85))
}

// Rises from 0 to 1 between two depths, partly smoothly and partly in one step halfway.
fn banded(depth: F32, from: F32, to: F32, blur: F32) -> F32 {
  smoothstep(from, to, depth) * 0.62 + smoothstep(-blur, blur, depth - (from + to) / 2) * 0.38
}

fn crests(at: Vec2, time: F32, blur: F32) -> F32 {
  row = at.y / 7 + sin(at.x * 0.9 + time * 1.1) * 0.045
  patch = noise(vec2(at.x * 0.11 + time * 0.12, floor(row) * 7.3 + time * 0.1))
  smoothstep(0.25 + blur, 0.25 - blur, abs(fract(row) - 0.5) * 7) * smoothstep(0.76, 0.9, patch)
}

// The hills rise in terraces, like the layers of a cardboard model.
fn land(at: Vec2, inland: F32, height: F32, sunward_height: F32, rockiness: F32, blur: F32) -> Rgb {
  level = terrace(height, blur)
  grass = meadow.mix(pasture, smoothstep(0.5, 2.5, level)).mix(moor, smoothstep(2.5, 6, level))
  beach = smoothstep(blur, -blur, inland - 0.5 - noise(at * 0.045) * 5)
  ground = grass.mix(sand, beach).mix(rock * (0.8 + level * 0.45), rockiness)
  shadow = saturate(terrace(sunward_height, blur) - level) * (1 - beach)
  ground * (0.96 + noise(at * 0.9) * 0.08 - shadow * 0.24)
}

fn terrace(height: F32, blur: F32) -> F32 {
  steps = max(height, 0) / terrace_height
  floor(steps) + smoothstep(1 - blur / terrace_height, 1, fract(steps))
}
