// Why a slab is as safe as it is, in the overlay's words.
import ./hill { Hill }
import ./stability { Forces, Slab, Survey, condition }
import ./water { Water }

// Water and sliding may go unmentioned only if both have taken less than this.
const notable_percent = 5

// There are four reasons. The first two say that neither water nor sliding matters to this slab,
// and the others blame whichever of those has cost it more grip.
pub fn reason(slab: Slab, hill: Hill) -> Text {
  if is_nearly_dry(slab, hill) {
    "Its base is nearly dry."
  } else if is_too_steep(slab, hill) {
    "It's too steep, even when dry."
  } else if grip_lost_to_sliding(slab, hill) > slab.forces.water {
    "Sliding took {hill.slickness[slab.surface]}% of its friction."
  } else {
    percent = water_percent_of_grip(slab.forces)
    "Pooled water took {if percent > 0 { "{percent}%" } else { "<1%" }} of its grip."
  }
}

fn is_nearly_dry(slab: Slab, hill: Hill) -> Bool {
  condition(slab.safety()) == :holding
    and hill.slickness[slab.surface] < notable_percent
    and water_percent_of_soil(slab.forces) < notable_percent
}

// Whether it would be moving, or close, just the same with no water and no sliding.
fn is_too_steep(slab: Slab, hill: Hill) -> Bool {
  band = condition(slab.safety())
  band != :holding
    and hill.slickness[slab.surface] < notable_percent
    and water_percent_of_grip(slab.forces) < notable_percent
    and condition(dried_and_healed(slab, hill).safety()) == band
}

// What water has cost the slab, out of all that would hold it if it were dry.
fn water_percent_of_grip(forces: Forces) -> Int {
  100 * forces.water / (forces.grip() + forces.water)
}

// How wet its base is. This leaves out roots and props, which add grip but dry nothing.
fn water_percent_of_soil(forces: Forces) -> Int { 100 * forces.water / forces.soil() }

fn grip_lost_to_sliding(slab: Slab, hill: Hill) -> Int {
  healed(slab, hill).forces.grip() - slab.forces.grip()
}

// Returns the slab as it would be if nothing had slid on its surface.
fn healed(slab: Slab, hill: Hill) -> Slab {
  reweigh(slab, Survey.new(hill.ground, hill.water, hill.works))
}

fn dried_and_healed(slab: Slab, hill: Hill) -> Slab {
  reweigh(slab, Survey.new(hill.ground, Water.new(), hill.works))
}

fn reweigh(slab: Slab, survey: Survey) -> Slab {
  survey.weigh(slab.surface)
    else panic("neither water nor sliding changes where a slab is, or what drives it")
}
