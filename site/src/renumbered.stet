// An edit renumbers a cableway's junctions. This makes edits, and keeps track of which is which.
import ./cableway { Cableway }
import ./geometry { Point }

// `origins` has the number that each junction had before the edits, unless it's new.
pub data Renumbered { cableway: Cableway, origins: List<Size?> }

pub fn Renumbered.new(cableway: Cableway) -> Renumbered {
  Renumbered { cableway, origins: List.filled_by(cableway.size(), junction => junction) }
}

pub fn Renumbered.number_of(self, origin: Size) -> Size {
  @origins.find(origin) else panic("the junction has been taken out")
}

pub fn Renumbered.origin_of(self, junction: Size) -> Size {
  @origins[junction] else panic("the junction is new")
}

pub fn Renumbered.split(edit self, span: Size, at: Point) {
  @cableway.split(span, at)
  @origins.insert(span, none)
}

pub fn Renumbered.remove(edit self, junction: Size) {
  @cableway.remove(junction)
  _ = @origins.remove(junction)
}

pub fn Renumbered.cut(edit self, branch: Size) {
  _ = @take_origins(branch)
  @cableway.cut(branch)
}

pub fn Renumbered.rejoin(edit self, span: Size, target: Size) {
  moved = @take_origins(span)
  @origins.append(moved)
  @cableway.rejoin(span, target)
}

// Takes out the origins of a junction and of all that's beyond it, and returns them.
fn Renumbered.take_origins(edit self, branch: Size) -> List<Size?> {
  var taken = List<Size?>()
  for junction, origin in replace(edit @origins, []) {
    if @cableway.leads_through(junction, branch) {
      taken.push(origin)
    } else {
      @origins.push(origin)
    }
  }

  taken
}
