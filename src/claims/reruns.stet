// What a rerun does about the last edition's notices.
part of nights

// No notice of the last edition is left standing, and what takes one back is true.
pub proof fn takes_back_notices(previous: read Night?, replaced: read Night?, input: Input) {
  claim if run(previous, replaced, input) returns tonight
      and replaced is some(night)
      and night.notices() returns last_notices {
    every sent in last_notices {
      notices.is_superseded(sent, tonight.retractions, tonight.book)
    }
  }

  claim if run(previous, replaced, input) returns tonight {
    every notice in tonight.retractions { notices.is_true_retraction(notice, tonight.book) }
  }
}
