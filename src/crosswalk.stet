// How the record feeds one store.
import ./outline { Outline }

pub type Crosswalk { pub readonly record: Outline, pub readonly form: Outline }

pub fn Crosswalk.new(take record: Outline, take form: Outline) -> Crosswalk {
  Crosswalk { record, form }
}
