usage: cross-sums [options]
Makes a cross sums puzzle that has exactly one filling, and prints it.
  --level NAME   a gentle puzzle needs no pencil marks (one of gentle, standard) (standard by default)
  --ride NAME    about 10, 20 or 30 minutes (one of short, regular, long) (regular by default)
  --seed N       the puzzle's number, which repeats it; random if left out
  --svg FILE     save the puzzle as an SVG picture
  --key FILE     save the answer as an SVG picture, with a good place to start
  --steps        print a worked solution, in steps that need no pencil marks
  --yesterday N  add the answer to this number, at the same level and ride
  -h, --help
