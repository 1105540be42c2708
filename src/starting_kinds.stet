// What a senior is offered while there are no kinds of job. They can edit or remove any of these.
import ./model/kind { Kind }

pub const usual_kinds: List<Kind> = [
  Kind {
    name: "Pulling rods and pump",
    about: "Locking out the unit, working alongside the pulling rig, and spacing the new pump.",
  },
  Kind {
    name: "Hot oiling",
    about: "Treating for paraffin: spotting the truck, lining up the valves and watching pressure.",
  },
  Kind {
    name: "Pigging a flowline",
    about: "Isolating and bleeding the launcher, tracking the pig, and opening the receiver.",
  },
  Kind {
    name: "Tank cleanout",
    about: "Isolating the tank, testing the air, and drawing off the bottoms.",
  },
  Kind {
    name: "Heater treater service",
    about: "Shutting down and draining the treater, inspecting the fire tube, and relighting it.",
  },
  Kind {
    name: "Rebalancing a pumping unit",
    about: "Reading the amps on each stroke, securing the cranks, and moving the counterweights.",
  },
]
