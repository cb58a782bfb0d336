// Sentences about schemes.
import ../rules/project { InUse }
import ./findings { listed }

pub fn cant_delete(lantern: Str, refusal: InUse) -> Text {
  users = refusal.schemes.map(scheme => "{scheme.name} on {scheme.street}")
  "{lantern} can't be deleted, because it's used by {listed(users)}."
}
