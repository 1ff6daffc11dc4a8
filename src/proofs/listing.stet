// A lemma about which line of the list each eased picture gets.
part of report

proof fn eased_take_turns(outcomes: [Outcome], index: Int) {
  require 0 <= index < outcomes.size

  spec earlier = range_list(0, index).count(at => outcomes[at] is :written(some(_), _))
  claim if outcomes[index] is :written(some(_), _) { eased_indexes(outcomes).get(earlier) == index }

  prove range_list(0, outcomes.size)
    == range_list(0, index) + [index] + range_list(index + 1, outcomes.size)
}
