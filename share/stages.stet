// How far an approach to a grower has got. Buyers can set any of the open stages.
pub table Stage | label: Str      | is_open: Bool {
  to_approach   | "To approach"   | true
  contacted     | "Contacted"     | true
  negotiating   | "Negotiating"   | true
  ready         | "Ready to sign" | true
  signed        | "Signed"        | false
  refused       | "Refused"       | false
}

claim every stage: Stage { stage.is_open == (stage is not (:signed | :refused)) }
