import ./geometry { Skeleton }
import ./rider { Rider }
import ./workshop { Frame, Workshop }

// One frame, tried for one rider with the workshop's parts.
pub data Trial { shop: read Workshop, skeleton: Skeleton, rider: Rider }

pub fn Trial.new(shop: Workshop, frame: Frame, rider: Rider) -> Trial {
  claim result.shop == shop and result.skeleton.frame == frame and result.rider == rider

  Trial { shop, skeleton: Skeleton.new(frame), rider }
}
