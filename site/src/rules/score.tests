fn stars_for(cameras_found: Int, clean_cues: Int) -> Stars {
  Score { cameras_found, clean_cues, cue_count: 8 }.stars()
}

expect [stars_for(12, 8), stars_for(12, 7), stars_for(11, 8), stars_for(10, 6)] == [3, 2, 2, 2]
expect [stars_for(10, 5), stars_for(2, 8), stars_for(9, 0), stars_for(0, 0)] == [1, 1, 0, 0]
expect [star_row(0), star_row(1), star_row(2), star_row(3)] == ["☆☆☆", "★☆☆", "★★☆", "★★★"]
