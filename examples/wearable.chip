# Four small cores that share a cache. The numbers are made up, but plausible.
cores 4 busy=120mW awake=45mW
core-state gate   power=12mW  entry=1us   exit=1us   transition=90nJ
core-state retain power=3mW   entry=20us  exit=40us  transition=5uJ
core-state off    power=100uW entry=150us exit=250us transition=45uJ

cluster awake=20mW
cluster-state retain power=5mW   entry=30us  exit=50us  transition=3uJ
cluster-state off    power=300uW entry=400us exit=600us transition=60uJ needs=retain
