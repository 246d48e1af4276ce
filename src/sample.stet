// A finished guide, which shows a new help desk what one looks like.
import server/backend { Staff, Tx }
import ./checks { Cell }
import ./faults
import ./guides
import ./knowledge { CheckDetails, FaultDetails, GuideDetails, Outcome }
import ./state { State }

// The guide starts as a draft, with no confirmed cases.
export mutation add(staff: Staff, edit db: State, edit tx: Tx) -> Text {
  guide_id = guides.add(staff, edit db, edit tx, printer)
  fault_ids = printer_faults.map(fault => faults.add(staff, edit db, edit tx, guide_id, fault))
  for SampleCheck { question, instructions, minutes, outcomes } in printer_checks {
    details = CheckDetails { question, instructions, minutes }
    check_id = checks.add(staff, edit db, edit tx, guide_id, details)
    for at, outcome in outcomes {
      checks.set_outcome(
        staff,
        edit db,
        Cell { guide_id, check_id, fault_id: fault_ids[at] },
        revision: 0,
        outcome,
      )
    }
  }

  guide_id
}

const printer = GuideDetails {
  machine: "Office laser printer",
  summary: "It won't print, or the pages come out faint or marked.",
}

const printer_faults: List<FaultDetails> = [
  FaultDetails {
    name: "No power",
    fix: "Push the power cable in firmly at both ends, or try another socket.",
  },
  FaultDetails {
    name: "Paper jam",
    fix: "Open the rear door, and pull the stuck sheet out slowly with both hands.",
  },
  FaultDetails {
    name: "Off the network",
    fix: "On the printer, choose Network, then Wi-Fi setup, and join the office network again.",
  },
  FaultDetails {
    name: "Stuck print queue",
    fix: "Cancel every job in your computer's print queue, and then restart the computer.",
  },
  FaultDetails {
    name: "Low toner",
    fix: "Fit a new cartridge. Rocking the old one from side to side gives a few more pages.",
  },
  FaultDetails {
    name: "Dirty drum",
    fix: "Slide the green tab on the drum across and back five times, and park it at the arrow.",
  },
  FaultDetails {
    name: "Worn pickup roller",
    fix: "Take the tray out, and wipe the rubber roller above it with a damp cloth.",
  },
]

// `outcomes` is in the order of the faults above.
data SampleCheck { question: Text, instructions: Text, minutes: Int, outcomes: List<Outcome> }

const printer_checks: List<SampleCheck> = [
  SampleCheck {
    question: "Is the printer's display lit?",
    instructions: "Press any button first, in case it's asleep.",
    minutes: 1,
    outcomes: [:no, :yes, :yes, :yes, :yes, :yes, :yes],
  },
  SampleCheck {
    question: "Does any paper come out when you print?",
    instructions: "Send one page from your computer. A faint or marked page counts as a yes.",
    minutes: 1,
    outcomes: [:no, :no, :no, :no, :yes, :yes, :no],
  },
  SampleCheck {
    question: "Is the orange warning light on?",
    instructions: "It's the triangle to the right of the display. Blinking counts as on.",
    minutes: 1,
    outcomes: [:no, :yes, :no, :no, :either, :no, :yes],
  },
  SampleCheck {
    question: "Can you see paper behind the rear door?",
    instructions: "Switch the printer off, and open the flap at the back. Don't touch the roller, which may be hot.",
    minutes: 3,
    outcomes: [:either, :yes, :no, :no, :no, :no, :no],
  },
  SampleCheck {
    question: "Does the printer's own test page look right?",
    instructions: "On the printer, choose Reports and then Test page. If nothing comes out, answer no.",
    minutes: 3,
    outcomes: [:no, :no, :yes, :yes, :no, :no, :no],
  },
  SampleCheck {
    question: "Does a page come out when a colleague prints?",
    instructions: "Ask someone nearby to send one page from their own computer.",
    minutes: 5,
    outcomes: [:no, :no, :no, :yes, :yes, :yes, :no],
  },
  SampleCheck {
    question: "Do dark marks repeat down the page?",
    instructions: "Print a blank document, and look for evenly spaced dots or bars.",
    minutes: 2,
    outcomes: [:either, :either, :either, :either, :no, :yes, :either],
  },
]
