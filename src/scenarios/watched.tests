// The tests of `watched` and `resume`.
import server/scenarios
import ./tool { refusal, says, with_list }

test "noting an episode notes the ones before it, once" with scenarios {
  with_list(() => {
    expect says("resume harbor S1E7") == "Your next episode of Harbor is S1E7."
    expect says("watched harbor s2e1") == "Noted 3 episodes (3h) of Harbor, through S2E1."
    expect says("watched Harbor S1E8") == "You had already seen Harbor S1E8."
    expect refusal("watched Harbor S2E9") == "the list has no S2E9 of Harbor"
    expect refusal("watched Harbour S1E1") == "the list has no show Harbour"
    expect says("status").ends_with("Harbor  wish  seen through S2E1  7 left")
  })
}

test "a resume that's noted late doesn't take back what was watched since" with scenarios {
  with_list(() => {
    _ = says("watched Harbor S1E5")
    expect refusal("resume Harbor S1E3 --date 2028-01-03")
      == "Harbor S1E3 was noted later, on 2028-01-10. To take it back, resume on or after that day"
    expect says("status").ends_with("Harbor  wish  seen through S1E5  11 left")
    expect says("resume Harbor S1E3") == "Your next episode of Harbor is S1E3."
  })
}
