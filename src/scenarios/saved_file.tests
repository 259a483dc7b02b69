// The saved file, when it's damaged, when commands run at once, and when saving fails.
import server/scenarios { check_all_or_nothing, check_concurrent, read_file, write_file }
import ./households { move_in }
import ./tool { refusal, saved_file, says, usual_list, with_list }

test "a damaged file is reported and left alone" with scenarios {
  with_list(() => {
    write_file(saved_file, `{"budget":`)
    expect refusal("budget 5").contains("household.json is damaged")
    expect refusal("status").contains("household.json is damaged")
  })
}

test "a saved file whose parts disagree is reported as damaged" with scenarios {
  (good, bad, problem) = each(
    (`"offers":[{"service":"Flix"`, `"offers":[{"service":"F"`, "a service that isn't listed"),
    (`"Max","is_renewing"`, `"M","is_renewing"`, "M renews, but isn't listed"),
    ("2028-02-02", "9999-12-31", "Max has an impossible payment"),
    (`"first":"2028-01-03"`, `"first":"0000-01-01"`, "Max has an impossible payment"),
    (`"day":"2028-01-10"`, `"day":"0000-01-01"`, "Max was noted on an impossible date"),
    ("2028-02-03", "0000-01-01", "Max was noted on an impossible date"),
    (`"noted_on":"2028-01-10"`, `"noted_on":"0000-01-01"`, "noted on an impossible date"),
  )
  with_list(() => {
    move_in()
    _ = says("watched Orbit S1E1")
    saved = read_file(saved_file) else panic("it was just saved")
    write_file(saved_file, saved.replace(good, bad))
    expect refusal("plan").ends_with(problem)
  })
}

table Use    | arguments: Str {
  plan       | "plan"
  hours      | "hours 3"
  subscribed | "subscribed Flix"
  canceled   | "canceled Flix"
  undo       | "undo Flix"
  pin        | "pin Flix"
  unpin      | "unpin Flix"
  wish       | "wish Orbit"
  favorite   | "favorite Harbor --first"
  drop       | "drop Harbor"
  postpone   | "postpone Harbor 2028-03-01"
  watched    | "watched Harbor S1E3"
  resume     | "resume Harbor S1E2"
  budget     | "budget 5"
  update     | "update dearer"
  late_list  | "update list --date 2028-01-09"
  status     | "status"
}

test "two commands at once act as if one ran after the other" (first: Use, second: Use)
    with scenarios {
  with_list(() => {
    write_file("dearer", usual_list.replace("8.00", "9.00"))
    check_concurrent(first.arguments, second.arguments)
  })
}

test "whatever fails, what's remembered is all old or all new" with scenarios {
  with_list(() => check_all_or_nothing("budget 5", reads: ["status"]))
}
