// Paints a place's sky, land and sea.
import browser
import math { tau }
import random { Rng }
import ./landscapes { Landform, Landscape }
import ./vector { Vector }

// The window's size, and how far down it the sea begins.
pub data Vista { size: Vector, horizon: F64 }

type Easel { pen: CanvasRenderingContext2D, vista: Vista, landscape: Landscape }

// The canvas has to be blank.
pub fn paint_scenery(pen: CanvasRenderingContext2D, landscape: Landscape, vista: Vista) {
  pen.scale(F64(pen.canvas.width) / vista.size.x, F64(pen.canvas.height) / vista.size.y)
  easel = Easel { pen, vista, landscape }

  // With a fixed seed, the stars stay put when the picture is painted again.
  var dice = random.new(7)
  easel.paint_sky()
  easel.paint_stars(edit dice)
  easel.paint_light()
  easel.paint_clouds(edit dice)
  easel.paint_sea(edit dice)
  for landform in landscape.land { easel.paint_landform(landform) }
}

// Things on the horizon are smaller in a small window.
fn Easel.unit(self) -> F64 {
  min(@vista.size.x / 1280.0, @vista.horizon / 660.0).clamp(0.5, 1.6)
}

fn Easel.light_x(self) -> F64 { @landscape.light_at * @vista.size.x }

fn Easel.glow(self, opacity: F64) -> Text { "rgb({@landscape.glow} / {opacity})" }

fn Easel.paint_sky(self) {
  sky = @pen.create_linear_gradient(0, 0, 0, @vista.horizon)
  for i, height in [0.0, 0.55, 0.86, 1.0] { sky.add_color_stop(height, @landscape.sky[i]) }
  @pen.fill_style = sky
  @pen.fill_rect(0, 0, @vista.size.x, @vista.size.y)
}

fn Easel.paint_stars(self, edit dice: Rng) {
  for _ in 0..@landscape.stars {
    depth = dice.float()
    @pen.fill_style = "rgb(255 255 255 / {(1.0 - depth) * (0.15 + 0.45 * dice.float())})"
    @paint_disc(
      Vector { x: dice.float() * @vista.size.x, y: depth * @vista.horizon },
      0.5 + dice.float() * 0.5,
    )
  }
}

fn Easel.paint_light(self) {
  unit = @unit()
  match @landscape.light {
    :sun => {
      sun = Vector { x: @light_x(), y: @vista.horizon - 9.0 * unit }
      @paint_haze(sun, Vector { x: 520.0, y: 170.0 } * unit, 0.5)
      @paint_haze(sun, Vector { x: 80.0, y: 70.0 } * unit, 0.8)
      @pen.fill_style = "#fff3dc"
      @paint_disc(sun, 19.0 * unit)
    }
    :moon => {
      moon = Vector { x: @light_x(), y: @vista.horizon - 74.0 * unit }
      @paint_haze(moon, Vector { x: 150.0, y: 150.0 } * unit, 0.3)
      @pen.fill_style = @glow(0.95)
      @paint_disc(moon, 15.0 * unit)
    }
    :aurora => for curtain in [0.0, 1.0] { @paint_curtain(curtain) }
  }
}

// An aurora is a row of upright rays, which hang from a wavering hem.
fn Easel.paint_curtain(self, curtain: F64) {
  for ray in 0..480 {
    across = F64(ray) / 480.0
    hem = 0.66
      - 0.2 * curtain
      + 0.09 * (across * 7.0 + curtain * 2.4).sin()
      + 0.025 * (across * 23.0).sin()
    shimmer = 0.7 + 0.2 * (across * 61.0 + curtain).sin() + 0.1 * (across * 173.0).sin()
    strength = (-7.0 * (across - @landscape.light_at - 0.2 * curtain).powi(2)).exp() * shimmer
    foot = Vector { x: across * @vista.size.x, y: hem * @vista.horizon }
    top = foot.y - @vista.horizon * 0.4 * shimmer
    light = @pen.create_linear_gradient(0, top, 0, foot.y)
    light.add_color_stop(0, @glow(0.0))
    light.add_color_stop(0.88, @glow(strength * (0.06 - 0.03 * curtain)))
    light.add_color_stop(1, @glow(0.0))
    @pen.fill_style = light
    @pen.fill_rect(foot.x, top, @vista.size.x / 120.0, foot.y - top)
  }
}

fn Easel.paint_clouds(self, edit dice: Rng) {
  if @landscape.light is :aurora { return }
  for _ in 0..26 {
    height = dice.float().powi(2)
    middle = Vector { x: dice.float() * @vista.size.x, y: @vista.horizon * (0.96 - 0.3 * height) }
    radii = Vector { x: 110.0 + 220.0 * dice.float(), y: 3.0 + 9.0 * height + 4.0 * dice.float() }
    @paint_haze(middle, radii * @unit(), 0.24 - 0.17 * height)
  }
}

// The sea darkens quickly toward the viewer, since the controls are written on it.
fn Easel.paint_sea(self, edit dice: Rng) {
  depth = @vista.size.y - @vista.horizon
  sea = @pen.create_linear_gradient(0, @vista.horizon, 0, @vista.size.y)
  for (at, color) in [(0.0, 2), (0.22, 1), (0.7, 0)] {
    sea.add_color_stop(at, @landscape.sky[color])
  }

  @pen.fill_style = sea
  @pen.fill_rect(0, @vista.horizon, @vista.size.x, depth)
  @pen.fill_style = "rgb(3 8 22 / 0.34)"
  @pen.fill_rect(0, @vista.horizon, @vista.size.x, depth)

  for ripple in 0..420 {
    near = dice.float().powi(2)
    is_lit = ripple % 3 == 0 and @landscape.light is not :aurora
    spread = if is_lit { (14.0 + 70.0 * near) * @unit() } else { @vista.size.x * 0.6 }
    length = (8.0 + 40.0 * near) * (0.4 + dice.float()) * @unit()
    @pen.fill_style = @glow((1.0 - near).powi(4) * (if is_lit { 0.5 } else { 0.13 }))
    @pen.fill_rect(
      @light_x() + dice.normal() * spread - length / 2.0,
      @vista.horizon + near * depth,
      length,
      1,
    )
  }
}

fn Easel.paint_landform(self, landform: Landform) {
  foot = Vector { x: landform.at * @vista.size.x, y: @vista.horizon + 1.0 }
  shade = @pen.create_linear_gradient(0, -80, 0, 0)
  shade.add_color_stop(0, if landform.is_ice { "#e9e4f5" } else { @landscape.sky[1] })
  shade.add_color_stop(1, if landform.is_ice { "#6579ad" } else { @landscape.sky[0] })

  // The second pass is the reflection.
  for (stretch, opacity) in [(1.0, 1.0), (-0.4, 0.3)] {
    @pen.save()
    @pen.translate(foot.x, foot.y)
    @pen.scale(@unit(), @unit() * stretch)
    @pen.global_alpha = opacity
    @pen.fill_style = shade
    @paint_outline(landform)
    if landform.has_lighthouse { @paint_lighthouse() }
    @pen.restore()
  }
}

// Ice has straight edges, and rock is weathered.
fn Easel.paint_outline(self, landform: Landform) {
  var dice = random.new(landform.heights.size)
  steps = (landform.heights.size - 1) * 6
  @pen.begin_path()
  @pen.move_to(-landform.width / 2.0, 0)
  for step in 0..steps {
    (from, to) = (F64(landform.heights[step / 6]), F64(landform.heights[step / 6 + 1]))
    height = from + (to - from) * F64(step % 6) / 6.0
    wear = if landform.is_ice { 0.0 } else { dice.float() * min(height * 0.2, 3.5) }
    @pen.line_to(landform.width * (F64(step) / F64(steps) - 0.5), wear - height)
  }

  @pen.line_to(landform.width / 2.0, 0)
  @pen.fill()
}

fn Easel.paint_lighthouse(self) {
  @pen.begin_path()
  for (x, y) in [
    (-7, -15), (-4, -56), (-6, -58), (-4, -66), (0, -71), (4, -66), (6, -58), (4, -56), (7, -15),
  ] {
    @pen.line_to(x, y)
  }

  @pen.fill()
  lamp = Vector { y: -62.0 }
  @paint_haze(lamp, Vector { x: 90.0, y: 9.0 }, 0.6)
  @pen.fill_style = "#fff3dc"
  @paint_disc(lamp, 2.8)
}

fn Easel.paint_disc(self, middle: Vector, radius: F64) {
  @pen.begin_path()
  @pen.arc(middle.x, middle.y, radius, 0, tau)
  @pen.fill()
}

// An oval of the place's light, which fades to nothing at its edge.
fn Easel.paint_haze(self, middle: Vector, radii: Vector, opacity: F64) {
  @pen.save()
  @pen.translate(middle.x, middle.y)
  @pen.scale(radii.x, radii.y)
  haze = @pen.create_radial_gradient(0, 0, 0, 0, 0, 1)
  for (at, part) in [(0.0, 1.0), (0.35, 0.45), (0.7, 0.1), (1.0, 0.0)] {
    haze.add_color_stop(at, @glow(opacity * part))
  }

  @pen.fill_style = haze
  @paint_disc(Vector {}, 1.0)
  @pen.restore()
}
