// Why splitting a text loses nothing, and why letters that are joined keep their own accents.
part of characters

spec fn Character.codes(self) -> List<Int> { [Int(@base)] + @accents.map(c => Int(c)) }

spec fn is_accent_code(code: Int) -> Bool {
  any c: Char { Int(c) == code and is_accent(c) }
}

pub spec fn begins_with_accent(codes: [Int]) -> Bool {
  codes.first() is some(code) and is_accent_code(code)
}

// The codes of each character with its accents.
spec fn groups(codes: [Int]) -> [List<Int>] {
  claim result.is_empty() == codes.is_empty()

  last = codes.last() else return []
  before = groups(codes[..codes.size - 1])
  if is_accent_code(last) and before.last() is some(open) {
    before[..before.size - 1] + [open + [last]]
  } else {
    before + [[last]]
  }
}

spec fn joined(all: [List<Int>]) -> [Int] {
  last = all.last() else return []
  joined(all[..all.size - 1]) + last
}

spec fn are_groups_of(all: [Character], codes: [Int]) -> Bool {
  all.map(one => one.codes()) == groups(codes)
}

pub spec fn are_among(codes: [Int], known: Set<Character>) -> Bool {
  every group in groups(codes) {
    any one in known { one.codes() == group }
  }
}

pub proof fn groups_join_up(codes: [Int]) {
  claim joined(groups(codes)) == codes

  if not codes.is_empty() { groups_join_up(codes[..codes.size - 1]) }
}

pub proof fn groups_stay_apart(first: [Int], second: [Int]) {
  require not begins_with_accent(second)
  claim groups(first + second) == groups(first) + groups(second)

  if not second.is_empty() { groups_stay_apart(first, second[..second.size - 1]) }
}
