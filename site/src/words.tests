expect [157, 1000, 2250, 9999, 10_499, 40_000].map(roughly)
  == ["157", "1k", "2.3k", "10k", "10k", "40k"]

expect listed([3]) == "3s" and listed([3, 4, 7]) == "3s, 4s and 7s"
expect fate(:lasts, 859) == "Lasts past year 999." and fate(:lasts, 860) == "Lasts to the end."
