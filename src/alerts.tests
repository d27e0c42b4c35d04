import ./scenes { hour }

fn frozen() -> Trouble {
  Trouble { kind: :too_cold, probe: 1, since: hour(0), until: hour(2), celsius: -6 }
}

fn silence() -> Trouble { Trouble { kind: :silent, since: hour(0) } }

// The alert for `current`, after `seen` was acknowledged at hour 30.
fn alert_after(seen: Trouble, current: Trouble, now: Moment = hour(99)) -> Alert {
  signoff = Signoff { by: "pat", at: hour(30), note: "Told the ship" }
  for_troubles([current], [Acknowledgement { seen, signoff }], now)[0]
}

test "an acknowledgement applies until its trouble has run on for over 24 hours" {
  for until in [hour(1), hour(2), hour(26)] {
    expect alert_after(frozen(), Trouble { ..frozen(), until }).acknowledged is not none
  }

  expect alert_after(frozen(), Trouble { ..frozen(), until: hour(26) + 1us }).acknowledged is none
}

test "an acknowledgement applies to no other trouble" {
  for other in [
    Trouble { ..frozen(), kind: :too_warm },
    Trouble { ..frozen(), probe: 2 },
    Trouble { ..frozen(), since: hour(-1) },
    Trouble { ..frozen(), since: hour(1) },
    Trouble { ..frozen(), celsius: -6.01 },
    Trouble { ..frozen(), celsius: -5.99 },
  ] {
    expect alert_after(frozen(), other).acknowledged is none
  }
}

test "silence stays acknowledged for exactly 24 hours" {
  expect alert_after(silence(), silence(), hour(54)).acknowledged is not none
  expect alert_after(silence(), silence(), hour(54) + 1us).acknowledged is none
}

test "an alert has null for what doesn't apply" {
  expect json.encode(alert_after(frozen(), silence()))
    == `{"kind":"silent","probe":null,"since":"2027-03-01T09:00:00.000Z",`
      + `"until":null,"celsius":null,"acknowledged":null}`
}
