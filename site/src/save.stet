// What's saved, and how it's read back.
import json { Json }
import ./rules/damage { has_every_piece_in, is_workable, largest_count }
import ./rules/farm { Farm }

// The revision says how far a room has got, so that a window can tell when it has fallen behind. It
// starts from 0, and each change that's saved raises it. precedence.stet has the one save that
// isn't a change, and lowers it. The last two fields are the notice.
pub data Save {
  revision: Int = 0,
  farm: Farm? = none,
  rescued: Size? = none,
  rescued_cloths: Size = 0,
}

pub Save is Json

// How many skeins and cloths were rescued from a damaged save. It shows until it's dismissed.
pub data Notice { is_showing: Bool, skeins: Size, cloths: Size }

pub fn Save.new(revision: Int, farm: Farm, notice: Notice) -> Save {
  rescued = if notice.is_showing { some(notice.skeins) } else { none }
  Save { revision, farm, rescued, rescued_cloths: notice.cloths }
}

pub fn Save.notice(self) -> Notice {
  Notice { is_showing: @rescued is not none, skeins: @rescued else 0, cloths: @rescued_cloths }
}

// A page that opens on damage starts a room afresh, so its rescue is that room's first save. Any
// play would have made another.
pub fn Save.is_unplayed_rescue(self) -> Bool { @revision == 1 and @rescued is not none }

// This is none if the text is damaged. The page never saves without a farm, so that's damage too.
pub fn read_save(text: Str) -> Save? {
  found = try json.try_decode<Save>(text)
  farm = try found.farm
  is_whole =
    found.revision <= largest_count and is_workable(farm) and has_every_piece_in(farm, text)
  if is_whole { found } else { none }
}
