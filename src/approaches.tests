import server/scenarios
import ./account { joined, signed_in }
import ./helpers { add_crop, add_offer, change_offer, march, seen_offer }
import ./main { play }
import ./dossiers

fn call_on(day: Int) -> Talk { Talk { channel: :call, day: march(day), note: "Keen." } }

test "an approach goes from a first call to a refusal, and can be reopened" with scenarios {
  play(() => {
    (ann, bo) = (joined("ann"), joined("bo"))
    crop = add_crop(signed_in("admin"), "Leeks", 10, [50])
    grower = add_offer(ann, crop, "Bel Air", 10, [7])
    ann.send(Server.approaches.record_talk(crop, grower, call_on(1), march(8)))
    called = ann.send(Server.dossiers.get(crop, grower))
    expect called.stage is :contacted and called.follow_up == march(8) and called.is_mine

    bo.send(Server.approaches.take_over(crop, grower))
    bo.send(Server.approaches.move(seen_offer(bo, crop, grower), :negotiating))
    bo.send(Server.approaches.refuse(seen_offer(bo, crop, grower), "Sells at the market."))
    refused = ann.send(Server.dossiers.get(crop, grower))
    expect refused.stage is :refused and refused.follow_up is none and refused.buyer == "bo"
    expect change_offer(ann, crop, grower, 10, [9]) fails e and e.message.contains("has refused")

    ann.send(Server.approaches.reopen(seen_offer(ann, crop, grower)))
    happened = ann.send(Server.dossiers.get(crop, grower)).history
    expect happened.map(it => "{it.author} {it.event.name}")
      == ["ann reopened", "bo refused", "bo moved", "bo taken_over", "ann talked", "ann offered"]
  })
}

test "a talk can't be in the future, nor a follow-up in the past" with scenarios {
  play(() => {
    (ann, crop) = (joined("ann"), add_crop(signed_in("admin"), "Leeks", 10, [50]))
    grower = add_offer(ann, crop, "Bel Air", 10, [7])
    expect ann.send(Server.approaches.record_talk(crop, grower, call_on(2), none)) fails e
      and e.message == "That day hasn't come yet."
    yesterday = march(1).plus_days(-1)
    expect ann.send(Server.approaches.record_talk(crop, grower, call_on(1), yesterday)) fails e
      and e.message == "That day has already passed."
    ann.send(Server.approaches.record_talk(crop, grower, call_on(1), march(1)))
  })
}

test "nobody signs or refuses by moving the stage" with scenarios {
  play(() => {
    (ann, crop) = (joined("ann"), add_crop(signed_in("admin"), "Leeks", 10, [50]))
    seen = seen_offer(ann, crop, add_offer(ann, crop, "Bel Air", 10, [7]))
    expect ann.send(Server.approaches.move(seen, each(:signed, :refused))) fails e
      and e.kind is :invalid
  })
}

test "a late decision doesn't undo newer ones, even if they cancel out" with scenarios {
  play(() => {
    (ann, bo) = (joined("ann"), joined("bo"))
    crop = add_crop(signed_in("admin"), "Leeks", 10, [50])
    grower = add_offer(ann, crop, "Bel Air", 10, [7])
    stale = seen_offer(ann, crop, grower)
    bo.send(Server.approaches.move(seen_offer(bo, crop, grower), :ready))
    expect bo.send(Server.offers.remove(seen_offer(bo, crop, grower))) fails e
      and e.message.contains("stays in the book")
    bo.send(Server.approaches.move(seen_offer(bo, crop, grower), :to_approach))
    expect ann.send(Server.approaches.refuse(stale, "No.")) fails e
      and e.code == "changed_elsewhere"
    expect ann.send(Server.offers.remove(stale)) fails e and e.code == "changed_elsewhere"

    ann.send(Server.offers.remove(seen_offer(ann, crop, grower)))
    expect bo.send(Server.dossiers.get(crop, grower)) fails e and e.kind is :not_found
  })
}
