// The spray of all of a bay's nozzles, with the van in one place.
import ./barriers { in_the_way_of, spray_barriers }
import ./bays { Layout }
import ./panels { Panel }
import ./shapes { Solid }
import ./spray { Jet, Liquid, Nozzle }
import ./van { Van }
import ./vector { Pose }

// The jets that one nozzle is throwing now. The same ones wet the van and are drawn.
pub data Fan { liquid: Liquid, jets: List<Jet> }

// No jet gets anywhere from a mouth that's inside a solid.
pub fn Fan.is_buried(self) -> Bool { @jets.all(jet => jet.length == 0.0) }

// `barriers` has a list for each nozzle.
pub fn throw_fans(nozzles: [Nozzle], van: Pose, barriers: [List<Solid>]) -> List<Fan> {
  claim result.size == nozzles.size and every index, nozzle in nozzles {
    result[index].liquid == nozzle.liquid
      and nozzle.throws(result[index].jets, van, barriers[index])
  }

  List.filled_by(nozzles.size, index => {
    nozzle = nozzles[index]
    Fan { liquid: nozzle.liquid, jets: nozzle.jets(van, barriers[index]) }
  })
}

// The spray as it would fall, for the editor to show. The layout may be one that can't be driven.
pub fn fans_at_start(layout: Layout) -> List<Fan> {
  claim are_aimed(result, layout, Van { position: layout.start }.pose())

  throw_fans(layout.nozzles, Van { position: layout.start }.pose(), spray_barriers(layout))
}

// Each nozzle has its own fan, of its own liquid, which is thrown at the van where it is.
pub spec fn are_aimed(fans: [Fan], layout: Layout, van: Pose) -> Bool {
  fans.size == layout.nozzles.size and every index, nozzle in layout.nozzles {
    fans[index].liquid == nozzle.liquid
      and nozzle.throws(fans[index].jets, van, in_the_way_of(nozzle, layout))
  }
}

pub spec fn Fan.wets(self, panel: Panel) -> Bool { @jets.any(jet => jet.panel == panel) }
