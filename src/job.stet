// What a run was asked to do with its posts. They're adapted and reported on by this one value.
import ./palette { Palette }

pub data Job { palette: Palette, drops_plain: Bool = false, lists_colors: Bool = false }
