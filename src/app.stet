// The state of the interface, and what the builder can do to it.
import ./workshop { Workshop }

pub type App {
  // The state is copied at each key, so whatever can be large is frozen.
  pub readonly shop: Frozen<Workshop>,
  pub selected_frame: Size = 0,
}

pub fn App.new(take shop: Workshop) -> App { App { shop: Frozen.of(shop) } }
