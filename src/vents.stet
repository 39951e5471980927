// Vents: cells that workers wall up and open again by themselves, as the air and the weather ask.
part of colony

pub fn Colony.is_vent(self, spot: Spot?) -> Bool { marks.is_marked(@marks, spot, :vent) }
