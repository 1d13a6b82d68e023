// What a layer's records get from its lines, whether it's an AREA or a SURFACE.
import ./geometry/areas { Area }
import ./line_attributes { LineProperty }
import ./remark { Remark }

// The rings of a parcel or a surface, and the LINEATTR values along them if any are shown.
pub data Shape { area: Area, line_properties: List<LineProperty> = [] }

pub data Findings {
  shapes: Map<Text, Shape>,  // by the record's id
  problems: List<Remark>,
}
