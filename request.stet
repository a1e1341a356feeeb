// What a caller asked for and has.
import ./parts { Width, step }

// It stays the same throughout a choice. What changes is in a Round.
pub data Request {
  requested: read Map<Text, Width>,
  available: read Set<Text>,
  limits: read Map<Text, Width>,
}

// The fields to show, in the order requested, each in a width that the caller can write.
pub fn Request.wanted(self) -> Map<Text, Width> {
  claim every field: Text {
    if @available.has(field) {
      result.get(field) == @width_for(field)
    } else {
      not result.has(field)
    }
  }

  var wanted = @requested.filter((field, _) => @available.has(field))
  for field, limit in @limits {
    if edit wanted.get(field) is some(width) and width.is_wider_than(limit) { width = limit }
  }

  wanted
}

// The field's requested width, or its limit if that's narrower.
pub spec fn Request.width_for(self, field: Text) -> Width? {
  width = try @requested.get(field)
  if @limits.get(field) is some(limit) and step(limit) < step(width) { limit } else { width }
}
