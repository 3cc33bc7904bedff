// Facts about the words of a text, for the proofs about wrapped lines.

pub proof fn join_at_space(left: [u8], right: [u8]) {
  claim (left + " " + right).word_list() == left.word_list() + right.word_list()
}

pub proof fn join_after_space(left: [u8], right: [u8]) {
  require left.size == 0 or left[left.size - 1] == ' '
  claim (left + right).word_list() == left.word_list() + right.word_list()
}
