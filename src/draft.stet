// A frame that's being drafted for one rider, and how it suits her.
import ./entries { FormOwner, Input }
import ./frame_form { FrameForm }
import ./open_frame { OpenFrame }
import ./rider { Rider }
import ./setups { Miss, Setup, best_setup, closest_miss }
import ./tailoring { Tailoring }
import ./trial { Trial }
import ./workshop { Frame, Workshop }

// The best setup, or else how close it gets.
pub type Verdict = fits(Setup) | misses(Miss)

// `shop` has the parts, with this as its only frame, and so with the stacks for its spacer limit.
pub data Results { shop: Frozen<Workshop>, frame: Frame, rider: Rider, verdict: Verdict }

pub fn Results.trial(self) -> Trial { Trial.new(@shop.value, @frame, @rider) }

pub type Tailored = not_tried | no_room | changed(Tailoring)

// The name that's being typed, and why the last try to save failed, if it did.
pub data Naming { name: Text = "", refusal: Text? = none }

// What had the focus when a draft was started, and gets it back when that's dropped.
pub type StartedFrom = rider_form | frames

pub type Draft {
  shop: Frozen<Workshop>,
  rider: Rider,
  pub readonly started_from: StartedFrom,
  pub readonly form: FrameForm,
  // This is none while a field is blank or bad.
  pub readonly results: Frozen<Results>?,
  // What tailoring did, until a number is next changed.
  pub readonly tailored: Tailored = :not_tried,
  pub readonly opened: OpenFrame? = none,
  pub naming: Naming? = none,
}
  // The results are always for the numbers that the form shows.
  claim @results == results_for(@shop.value, @rider, @form.frame())

  // When it's open, that's for the same parts, frame and rider as the results.
  claim if @opened is some(opened) {
    @results is some(results)
      and opened.shop == results.shop
      and opened.frame() == results.frame
      and opened.rider == results.rider
  }

fn results_for(parts: Workshop, rider: Rider, entered: Frame?) -> Frozen<Results>? {
  claim result?.frame == entered

  // The draft is searched as one of the workshop's own frames is.
  claim if result is some(results) {
    results.rider == rider
      and results.shop.value == parts.with_frames([], [results.frame])
      and best_setup(results.trial()) == match results.verdict {
        :fits(best) => some(best)
        :misses(_) => none
      }
  }

  frame = try entered
  shop = parts.with_frames([], [frame])
  trial = Trial.new(shop, frame, rider)
  verdict = if best_setup(trial) is some(best) {
    Verdict.fits(best)
  } else {
    Verdict.misses(closest_miss(trial))
  }

  Frozen.of(Results { shop: Frozen.of(shop), frame, rider, verdict })
}

pub fn Draft.new(
  shop: Frozen<Workshop>,
  start: Frame,
  rider: Rider,
  started_from: StartedFrom,
) -> Draft {
  form = FrameForm.new(start)
  Draft { shop, rider, started_from, form, results: results_for(shop.value, rider, form.frame()) }
}

pub Draft is FormOwner {
  fn edit_form(edit self, input: Input) { @change_form(form => form.entries.apply(input)) }
}

// Searches again if the change makes a different frame.
fn Draft.change_form(edit self, change: fn(edit FrameForm)) {
  before = @form.frame()
  change(edit @form)
  if @form.frame() == before { return }

  @results = results_for(@shop.value, @rider, @form.frame())
  @tailored = :not_tried
  @opened = none
}

// Does nothing while a field is blank or bad.
pub fn Draft.tailor(edit self) {
  results = @results else return
  found = tailoring.tailor(results.trial()) else {
    @tailored = :no_room
    return
  }

  frame = tailoring.changed(results.frame, found.change) else panic("each tube is a valid length")
  @change_form(form => form.fill(frame))
  @tailored = :changed(found)
}

pub fn Draft.fits(self) -> Bool { @results is some(results) and results.verdict is :fits(_) }

// Does nothing unless it fits.
pub fn Draft.open(edit self) {
  results = @results else return
  if @fits() { @opened = OpenFrame.new(results.shop, 0, results.rider) }
}

pub fn Draft.select_setup(edit self, row: Size) {
  if edit @opened is some(opened) { opened.selected_setup = row }
}

pub fn Draft.close(edit self) { @opened = none }

// Does nothing while a field is blank or bad.
pub fn Draft.ask_for_name(edit self) {
  if @results is not none { @naming = Naming {} }
}
