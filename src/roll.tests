fn miscount_of_three(roll: Roll) -> Miscount? { roll.miscount(Set.of(["ann", "bo", "cy"])) }

expect miscount_of_three(Roll { in_favor: ["cy"], against: ["ann"], absent: ["bo"] }) is none
expect miscount_of_three(Roll { in_favor: ["ann"], abstaining: ["bo"] }) == :not_counted("cy")

// These have the right total, and the wrong people.
expect miscount_of_three(Roll { in_favor: ["ann", "ann", "bo"] }) == :counted_twice("ann")
expect miscount_of_three(Roll { in_favor: ["ann", "bo"], absent: ["bo"] }) == :counted_twice("bo")
expect miscount_of_three(Roll { in_favor: ["ann", "bo", "di"] }) == :not_seated("di")

expect Roll { in_favor: ["a", "b"], against: ["c"] }.carries()
expect Roll { in_favor: ["a"], abstaining: ["b"], absent: ["c"] }.carries()
expect not Roll { in_favor: ["a"], against: ["b"], abstaining: ["c"] }.carries()
expect not Roll { in_favor: ["a", "b"], absent: ["c", "d"] }.carries()
expect not Roll {}.carries()
