// The beach that the page opens with. It has two flaws to find: Theo follows another rookie round
// the north loop, and Dev's loop takes him to a tower that he isn't qualified for.
import ./plan { Guard, Loop, Plan, Stretch, TimedWalk, Tower }

const north = 1
const south = 2

const surf = "Surf rescue"
const board = "Rescue board"
const first_aid = "First aid"

pub fn sample_plan() -> Plan {
  Plan {
    name: "Sandpiper Beach",
    loops: [Loop { id: north, name: "North loop" }, Loop { id: south, name: "South loop" }],
    stretches: [
      Stretch { id: 10, name: "Jetty Rip" },
      Stretch { id: 11, name: "North Cove" },
      Stretch { id: 12, name: "Surf Break" },
      Stretch { id: 13, name: "Sandbar" },
      Stretch { id: 14, name: "Shallows" },
      Stretch { id: 15, name: "Main Swim" },
      Stretch { id: 16, name: "Pier Side" },
      Stretch { id: 17, name: "Long Sands" },
      Stretch { id: 18, name: "Boat Lane" },
      Stretch { id: 19, name: "River Mouth" },
    ],
    towers: [
      Tower { id: 20, name: "Dune", sees: [13, 14], loop_id: north },
      Tower { id: 21, name: "Cove", sees: [11, 12, 13], loop_id: north },
      Tower { id: 22, name: "Jetty", sees: [10, 11], needs: [surf], loop_id: north },
      Tower { id: 23, name: "Plaza", sees: [14, 15, 16], needs: [first_aid], loop_id: south },
      Tower { id: 24, name: "Pier", sees: [16, 17, 18], loop_id: south },
      Tower { id: 25, name: "Inlet", sees: [18, 19], needs: [board], loop_id: south },
    ],
    guards: [
      Guard { id: 30, name: "Noor", is_rookie: true, qualifications: [surf], loop_id: north },
      Guard {
        id: 31,
        name: "Theo",
        is_rookie: true,
        qualifications: [surf, first_aid, board],
        loop_id: north,
      },
      Guard { id: 32, name: "Marisol", qualifications: [surf, first_aid], loop_id: north },
      Guard { id: 33, name: "Kai", qualifications: [surf, board], loop_id: north },
      Guard { id: 34, name: "Dev", qualifications: [first_aid], loop_id: south },
      Guard { id: 35, name: "Imani", qualifications: [first_aid, board], loop_id: south },
      Guard { id: 36, name: "Luca", qualifications: [first_aid, board], loop_id: south },
      Guard { id: 37, name: "Wren", qualifications: [first_aid, board, surf], loop_id: south },
      Guard { id: 38, name: "Sam", qualifications: [first_aid, board, surf] },
    ],
    walks: [
      TimedWalk { from: :station, to: :tower(20), minutes: 3 },
      TimedWalk { from: :tower(20), to: :tower(21), minutes: 3 },
      TimedWalk { from: :tower(21), to: :tower(22), minutes: 3 },
      TimedWalk { from: :tower(22), to: :station, minutes: 8 },
      TimedWalk { from: :station, to: :tower(23), minutes: 2 },
      TimedWalk { from: :tower(23), to: :tower(24), minutes: 4 },
      TimedWalk { from: :tower(24), to: :tower(25), minutes: 4 },
      TimedWalk { from: :tower(25), to: :station, minutes: 9 },
    ],
  }
}

pub fn blank_plan() -> Plan {
  Plan { name: "New beach", loops: [Loop { id: 1, name: "Loop 1" }] }
}
