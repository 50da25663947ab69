plain milk, leek, oil, apple
ingredient butter contains milk

recipe soup makes 4 portions, keeps 2 days
  400 g leek
  50 g butter or 3 tbsp oil

diner Ada excludes nothing
diner Bo excludes milk
