// Finds the listed machines by name.
import ./windows { Window }

pub type Roster { pub readonly names: List<Text>, positions: Map<Text, Size> }
  claim every at, name in @names { @positions.get(name) is some(found) and found == at }
  claim every name, at in @positions { at < @names.size and @names[at] == name }

pub fn Roster.new() -> Roster {
  claim result.names.is_empty()

  Roster { names: [], positions: Map() }
}

// Returns false if the name is there already.
pub fn Roster.add(edit self, name: Text) -> Bool {
  claim result == not (old @names).has(name)
  claim @names == if result { old @names + [name] } else { old @names }

  if @positions.has(name) { return false }

  @positions[name] = @names.size
  @names.push(name)
  true
}

pub fn Roster.first_unknown(self, names: [Text]) -> Text? {
  claim (result is none) == every name in names { @names.has(name) }

  names.first_where(name => not @positions.has(name))
}

pub fn Roster.position_of(self, name: Text) -> Size {
  proved require @names.has(name)
  claim result < @names.size and every index, each in @names { (each == name) == (index == result) }

  @positions[name]
}

// Returns the positions of the window's machines, once each, however often it names them.
pub fn Roster.positions_in(self, window: Window) -> List<Size> {
  proved require every name in window.machines { @names.has(name) }
  claim every index, name in @names { result.has(index) == window.is_for(name) }
  claim every at, index in result { index < @names.size and not result[..at].has(index) }

  if window.machines.is_empty() { return List.filled_by(@names.size, index => Size(index)) }

  Set.of(window.machines.map(name => @position_of(name))).keys()
}
