// A technician takes a check out of a guide, and puts it back.
import calls { Seen }
import server/scenarios
import ./account { joined }
import ./cases { asked, case_with }
import ./checks
import ./lamp { three_fault_lamp }
import ./main { play }

test "a declined check doesn't return by being reworded, taken out and added again" with scenarios {
  play(() => {
    var guide = three_fault_lamp()
    (ann, plug) = (joined("ann"), copy guide.check_ids["Is it plugged in?"])
    id = case_with(ann, guide.id, [:declined])
    guide.reword(plug, "Is the plug in?", :keep)
    guide.tom.send(Server.checks.delete(guide.id, plug, Seen.of(guide.listed_check(plug).details)))
    guide.add_check("Is the plug in?", 1, [:no, :yes, :yes]) catch e { expect e.kind is :invalid }
    expect asked(ann, id).details.question == "Does the bulb rattle?"
  })
}
