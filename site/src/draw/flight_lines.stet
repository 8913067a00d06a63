// The layers of flight lines. This season's are gold, and each cools as it ages, through rose and
// violet to blue. So a route that has shifted leaves a spectrum behind it, and one that hasn't
// stays a single bright cord.
import gpu
import graphics { RenderPass }
import shading { Quad, Rgb, abs, clamp, saturate, smoothstep, srgb }
import ../history { History, Layer, Segment, most_layers }
import ../world { World }
import ./paint { Look }

// style.css has the same colors, for the key.
const spectrum: List<u32> = [0xffd166, 0xff8a4c, 0xff4f81, 0xc44dff, 0x6a6cff, 0x2b9dff, 0x1fd1d1]

// `age` runs from 0.0 for this season to 1.0 for the first that's kept. The newest layers get the
// most of the spectrum.
pub fn color_of(age: F32) -> Rgb {
  along = saturate(age).pow(0.75) * F32(spectrum.size - 1)
  stop = along.to_int_clamped(0, spectrum.size - 2)
  srgb(spectrum[stop]).mix(srgb(spectrum[stop + 1]), along - F32(stop))
}

// The GPU's copies of the layers, by season, so that each is only sent again if it has grown.
pub type FlightLines { buffers: Map<Int, gpu.Buffer<Segment>> = Map() }

pub fn FlightLines.new() -> FlightLines { FlightLines {} }

pub fn FlightLines.update(edit self, history: History) {
  @buffers.retain((season, _) => history.layer_of(season) is not none)
  for layer in history.layers {
    if @buffers.get(layer.season)?.size != layer.segments.size {
      @buffers[layer.season] = gpu.Buffer.of(layer.segments)
    }
  }
}

// If a season is `chosen`, only its layer has the `brightness`, over a shadow of the rest.
pub fn FlightLines.draw(
  self,
  edit pass: RenderPass,
  world: World,
  chosen: Int?,
  brightness: F32,
  look: Look,
) {
  now = world.now()
  span = clamp(now - 1, 3, F32(most_layers - 1))
  for layer in world.history.layers {
    age = max(now - F32(layer.season) - 1, 0)

    // The more layers there are, the fainter each is, and the oldest fade before they're dropped.
    strength = 0.62 / span.sqrt() * smoothstep(F32(most_layers - 1), F32(most_layers - 6), age)
    dimming: F32 = if chosen is none { brightness } else { 0.06 }
    @draw_layer(edit pass, layer, color_of(age / span) * dimming, strength, look)
  }

  layer = world.history.layer_of(chosen else return) else return
  @draw_layer(
    edit pass,
    layer,
    color_of((now - F32(layer.season) - 1) / span) * brightness,
    0.5,
    look,
  )
}

fn FlightLines.draw_layer(
  self,
  edit pass: RenderPass,
  layer: Layer,
  color: Rgb,
  strength: F32,
  look: Look,
) {
  segments = @buffers.get(layer.season) else return
  half_width = max(look.point * 0.9, look.pixel)
  pass.draw_quads(
    segments,
    :alpha,
    segment => {
      // The ends are square, so that a flight line isn't brighter at its joints.
      half = (segment.to - segment.from) / 2
      down = half.normalize_or_zero().perpendicular() * half_width
      Quad { center: segment.from + half, across: half, down }
    },
    (pixel, _) => color.with_alpha(strength * (1 - abs(pixel.uv.y * 2 - 1))),
  )
}

test "flight lines cool from gold through violet to blue as they age" {
  (new, middling, old_one) = (color_of(0), color_of(0.4), color_of(0.8))
  expect new.r > new.g > new.b
    and middling.b > middling.r > middling.g
    and old_one.b > old_one.g > old_one.r
}
