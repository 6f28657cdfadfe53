expect [1, 7, 12, 13].map(number) == ["one", "seven", "twelve", "13"]
expect [6, 23].map(time_of_day) == ["06:00", "23:00"]
expect vehicles([:bus, :van, :bus]) == "Two buses, van"
