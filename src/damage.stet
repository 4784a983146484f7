// What the shell remembers of damage that a seal would hide, from one load until the next.
import ./catalog { Catalog }
import ./checksums { Finding }
import ./images { Memory }
import ./layouts { Layout }

// The state that an image was loaded in.
pub type Arrival =
  | sound
  | damaged
  | agreed_to  // It came damaged, and the user has since said yes to sealing that.
  // Its version had no layout. That byte may be part of the damage, so the bytes as loaded are kept
  // to be judged once the version has been mended.
  | unknown_version(Memory)

// `has_copied_damage` says that a damaged value was copied in, and hasn't been agreed to since.
pub type Damage {
  pub readonly arrival: Arrival = :sound,
  pub readonly has_copied_damage: Bool = false,
}

// How damage got into the image. A seal's warning names this, and a yes counts for just this.
pub type Origin = loaded | copied | loaded_and_copied

pub fn Damage.new() -> Damage { Damage {} }

// Starts afresh for an image that was just loaded. `faults` are its checksums that aren't ok.
pub fn Damage.at_load(catalog: Catalog, memory: Memory, faults: [Finding]) -> Damage {
  if not catalog.has(memory[0]) { return Damage { arrival: :unknown_version(memory) } }
  Damage { arrival: if faults.is_empty() { :sound } else { :damaged } }
}

pub fn Damage.note_damaged_copy(edit self) { @has_copied_damage = true }

fn Damage.has_loaded_damage(self, layout: Layout) -> Bool {
  match @arrival {
    :sound | :agreed_to => false
    :damaged => true
    :unknown_version(memory) => {
      var mended = copy memory
      mended[0] = layout.version
      not checksums.faults(mended, layout).is_empty()
    }
  }
}

// The damage that a seal under this layout has to ask about, if there's any.
pub fn Damage.to_ask_about(self, layout: Layout) -> Origin? {
  match (@has_loaded_damage(layout), @has_copied_damage) {
    (false, false) => none
    (true, false) => :loaded
    (false, true) => :copied
    (true, true) => :loaded_and_copied
  }
}

// Records a yes to sealing the damage that the warning named.
pub fn Damage.agree_to(edit self, origin: Origin) {
  if origin is :loaded | :loaded_and_copied { @arrival = :agreed_to }
  if origin is :copied | :loaded_and_copied { @has_copied_damage = false }
}
