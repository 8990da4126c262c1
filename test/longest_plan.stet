// The memory that README.md advises rests on the longest plan that it gives, so a change to the
// search mustn't pass that unnoticed. Heavily fixed rings get the longest.
import exec
import ./built_server { finished, join, post, start }
import ./hard_rings { heavily_fixed_ring }
import ./readme

fn main() {
  server = start()
  ann = join("ann")
  var rings = List.filled_by(7, seed => heavily_fixed_ring(u32(seed)))
  rings.push(heavily_fixed_ring())
  ids = rings.map(ring => post(ann, "north", ring).job.id)
  lengths = List.filled_by(rings.size, i => {
    finished(ann, ids[i]).steps.size.ceil_div(rings[i].lightpaths.size)
  })

  _ = exec.stop(server, :kill, 0s)
  longest = readme.figure_after("the longest that has been found has ")
  if lengths.any(length => length > longest) {
    panic("plans have {lengths} steps for each lightpath, and README.md gives {longest}")
  }
}
