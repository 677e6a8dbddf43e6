// The records that people enter, as they're stored.
import json { Json }
import sql { Row }
import ./units { Sizes, Unit }

// One supplier's article. Every quantity of it is in a unit that converts to `unit`.
pub data Product is Json, Row { id: Int, supplier_id: Int, name: Text, unit: Unit, sizes: Sizes }

pub fn Product.accepts(self, unit: Unit) -> Bool { @sizes.converts(unit, @unit) }
