// A frame that's been opened to show its setups. It may be a listed one, or a draft that's unsaved.
import ./rider { Rider }
import ./setups { Setup, all_setups }
import ./trial { Trial }
import ./workshop { Frame, Workshop }

pub type OpenFrame {
  pub readonly shop: Frozen<Workshop>,
  pub readonly frame_index: Size,
  pub readonly rider: Rider,
  pub readonly setups: Frozen<List<Setup>>,
  pub selected_setup: Size = 0,
}
  // The setups are always for this frame and this rider.
  claim @frame_index < @shop.frames.size
    and @setups.value == all_setups(Trial.new(@shop.value, @shop.frames[@frame_index], @rider))

pub fn OpenFrame.new(shop: Frozen<Workshop>, frame_index: Size, rider: Rider) -> OpenFrame {
  require frame_index < shop.frames.size
  claim result.shop == shop and result.frame_index == frame_index and result.rider == rider
  claim result.selected_setup == 0

  setups = all_setups(Trial.new(shop.value, shop.frames[frame_index], rider))
  OpenFrame { shop, frame_index, rider, setups: Frozen.of(setups) }
}

pub fn OpenFrame.frame(self) -> read Frame { @shop.frames[@frame_index] }

pub fn OpenFrame.trial(self) -> Trial { Trial.new(@shop.value, @frame(), @rider) }
