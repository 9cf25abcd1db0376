// Each view draws a caveat's badge itself, since a view's style sheet reaches only its own tags.
import ../explain/english { CaveatKind }

pub table badge_tone(kind: CaveatKind) -> Literal {
  :unreachable => "danger"
  :shut_off    => "not-reached"
  :in_doubt    => "warning"
}
