// The state of the interface, and what the builder can do to it. It's copied at each key, so
// whatever can be large is frozen.
import ./form { Form }
import ./rider { Rider }
import ./shortlist { Fit, frames_that_fit }
import ./workshop { Workshop }

pub data Search { rider: Rider, fits: List<Fit> }

pub type App {
  pub readonly shop: Frozen<Workshop>,
  pub readonly form: Form,
  // This is none until the form is complete.
  pub readonly search: Frozen<Search>?,
  pub selected_frame: Size = 0,
}
  // The list is always for the rider that the form shows.
  claim @search == search_for(@shop.value, @form.rider())

fn search_for(shop: Workshop, entered: Rider?) -> Frozen<Search>? {
  rider = try entered
  Frozen.of(Search { rider, fits: frames_that_fit(shop, rider) })
}

pub fn App.new(take shop: Workshop) -> App {
  form = Form.new()
  search = search_for(shop, form.rider())
  App { shop: Frozen.of(shop), form, search }
}

// Searches again if the change makes a different rider.
pub fn App.edit_form(edit self, change: fn(edit Form)) {
  before = @form.rider()
  change(edit @form)
  if @form.rider() == before { return }

  @search = search_for(@shop.value, @form.rider())
  @selected_frame = 0
}
