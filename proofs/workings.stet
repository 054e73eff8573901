// Lemmas for the proofs in workings.stet.

part of workings

proof fn square_bound(root: Int, most: Int, bottom: Int) {
  require 0 <= root <= most, 0 < bottom <= pow10(18)
  claim 0 <= root * root * bottom <= most * most * pow10(18)
}
