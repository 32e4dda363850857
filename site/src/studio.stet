// The physics and the painter, behind the few calls that the page makes. This runs as Wasm, and
// the icing stays on this side, so only the controls and the finished picture cross over.
import ./physics/piping { Nozzle }
import ./physics/turntable { Controls, Turntable }
import ./picture/camera { Camera }
import ./picture/painter { Painting }
import ./picture/rope

pub unique type Studio { table: Turntable }

// All that's needed to draw one frame.
pub data Scene { painting: Painting, angle: F64, nozzle: Nozzle, in_bag: Int }

export fn Studio.new(controls: Controls) -> Studio { Studio { table: Turntable(controls) } }

export fn Studio.advance(edit self, controls: Controls, seconds: F64) {
  @table.advance(controls, seconds)
}

export fn Studio.scene(self, camera: Camera) -> Scene {
  icing = @table.piping.icing
  painting = painter.paint(rope.pieces_of(icing, @table.angle), camera)
  Scene { painting, angle: @table.angle, nozzle: @table.nozzle, in_bag: icing.in_bag }
}
