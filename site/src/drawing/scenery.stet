// The things that stand still, and cast shadows that move with the sun.
import gpu
import graphics { RenderPass }
import ./shapes { Shape }
import ./sky { Sky }

pub data Prop { shape: Shape, height: F32 = 0 }

// The shadows go under all of the props.
pub fn draw(edit pass: RenderPass, props: gpu.Buffer<Prop>, sky: Sky) {
  pass.draw_quads(
    props,
    :alpha,
    prop => prop.shape.shadow(prop.height, sky).quad(sky),
    (pixel, prop) => prop.shape.shadow(prop.height, sky).color_at(pixel, sky),
  )
  pass.draw_quads(
    props,
    :alpha,
    prop => prop.shape.quad(sky),
    (pixel, prop) => prop.shape.color_at(pixel, sky),
  )
}
