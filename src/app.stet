// The state of the interface, and what the builder can do to it. It's copied at each key, so
// whatever can be large is frozen.
import ./draft { Draft, StartedFrom }
import ./entries { FormOwner, Input }
import ./form { Form }
import ./open_frame { OpenFrame }
import ./rider { Rider }
import ./setups { best_setup, can_fit }
import ./shortlist { Fit, Misfit, closest_frames, frames_that_fit }
import ./trial { Trial }
import ./workshop { Frame, Workshop }

// `misfits` is empty unless nothing fits.
pub data Search { rider: Rider, fits: List<Fit>, misfits: List<Misfit> }

pub data SavedDraft { name: Text, fits: Bool }

pub type App {
  pub readonly shop: Frozen<Workshop>,
  pub readonly form: Form,
  // This is none until the form is complete.
  pub readonly search: Frozen<Search>?,
  // This counts down the list as it's shown, and so isn't an index into the workshop's frames.
  pub selected_row: Size = 0,
  pub readonly opened: OpenFrame? = none,
  // A draft covers the other screens, which are as they were once it's dropped.
  pub draft: Draft? = none,
  // What the list's screen confirms, from a save until the next key.
  pub just_saved: SavedDraft? = none,
}
  // The list is always for the rider that the form shows.
  claim @search == search_for(@shop.value, @form.rider())

  // The workshop's stacks are always for the top spacer that the form shows.
  claim if @form.top_spacer() is some(top) { @shop.top_spacer == top }

  // An open frame is always one of this workshop's, and for the same rider.
  claim if @opened is some(opened) { opened.shop == @shop and opened.rider == @form.rider() }

fn search_for(shop: Workshop, entered: Rider?) -> Frozen<Search>? {
  claim result?.rider == entered
  claim if result is some(search) { search.fits == frames_that_fit(shop, search.rider) }

  rider = try entered
  fits = frames_that_fit(shop, rider)
  misfits = if fits.is_empty() { closest_frames(shop, rider) } else { [] }
  Frozen.of(Search { rider, fits, misfits })
}

pub fn App.new(take shop: Workshop) -> App {
  require shop.top_spacer == 0
  claim result.shop.value == old shop

  form = Form.new(shop.spacers)
  search = search_for(shop, form.rider())
  App { shop: Frozen.of(shop), form, search }
}

pub App is FormOwner {
  // Searches again if the input makes a different rider or top spacer.
  fn edit_form(edit self, input: Input) {
    before = @form.rider()
    @form.entries.apply(input)
    if @form.top_spacer() is some(top) and top != @shop.top_spacer {
      @shop = Frozen.of(@shop.with_top_spacer(top))
    } else if @form.rider() == before {
      return
    }

    @search = search_for(@shop.value, @form.rider())
    @selected_row = 0
    @opened = none
  }
}

// Does nothing unless a frame that fits is selected.
pub fn App.open_selected(edit self) {
  claim @selected_row == old @selected_row and @form == old @form
  claim if @search is some(search) and search.fits.get(@selected_row) is some(fit) {
    @opened is some(opened) and opened.frame_index == fit.frame_index and opened.selected_setup == 0
  } else {
    @opened == old @opened
  }

  search = @search else return
  fit = search.fits.get(@selected_row) else return
  @opened = OpenFrame.new(@shop, fit.frame_index, search.rider)
}

pub fn App.select_setup(edit self, row: Size) {
  if edit @opened is some(opened) { opened.selected_setup = row }
}

pub fn App.close_frame(edit self) { @opened = none }

// Where the open or selected frame is among the workshop's. It's none until the rider is complete.
pub fn App.current_index(self) -> Size? {
  if @opened is some(opened) { return opened.frame_index }

  @listed_indexes().get(@selected_row)
}

// The workshop's index for each row of the rider's list, from the top.
fn App.listed_indexes(self) -> List<Size> {
  search = @search else return []
  if search.fits.is_empty() {
    search.misfits.map(misfit => misfit.frame_index)
  } else {
    search.fits.map(fit => fit.frame_index)
  }
}

// Does nothing unless there's a current frame.
pub fn App.start_draft(edit self, started_from: StartedFrom) {
  claim identical(self, App { ..old self, draft: @draft })

  (some(index), some(rider)) = (@current_index(), @form.rider()) else return
  @draft = Draft.new(@shop, @shop.frames[index], rider, started_from)
}

// Goes back to the list after a save. `drafts` are all that are saved, with the new one last.
pub fn App.list_saved(edit self, drafts: [Frame]) {
  require not drafts.is_empty()

  // No past frame is lost or changed, and nor is the rider.
  claim @shop.value == (old @shop).with_frames((old @shop).past_frames(), drafts)
  claim @shop.past_frames() == (old @shop).past_frames() and @form == old @form

  // The new draft is confirmed by name, and is said to fit exactly when it can.
  spec last = drafts[drafts.size - 1]
  claim @just_saved is some(saved) and saved.name == last.name
  claim if @form.rider() is some(rider) {
    @just_saved?.fits == can_fit(Trial.new(@shop.value, last, rider))
  }

  @opened = none
  @draft = none
  @shop = Frozen.of(@shop.with_frames(@shop.past_frames(), drafts))
  @search = search_for(@shop.value, @form.rider())
  @selected_row = @listed_indexes().find(@shop.frames.size - 1) else 0

  // The list already says whether the new draft fits, but the claim would need a long proof to read
  // it from there. `best_setup` claims just what's needed, and one more frame costs little.
  newest = drafts[drafts.size - 1]
  fits =
    @form.rider() is some(rider) and best_setup(Trial.new(@shop.value, newest, rider)) is not none
  @just_saved = SavedDraft { name: newest.name, fits }
}
