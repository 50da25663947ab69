# What's in things. A plain ingredient contains nothing but itself.
plain milk, wheat, celery, fish, chicken, salt, oil, oats, sugar
plain onion, carrot, leek, potato, lentils, parsley, apple
ingredient butter contains milk, salt
ingredient flour contains wheat
ingredient stock cube contains salt, celery, wheat
ingredient anchovy contains fish, salt
ingredient Worcester sauce contains anchovy, sugar

recipe stock makes 2 l
  400 g chicken or 2 stock cube or 300 g carrot + 1 onion

recipe mash makes 1 kg
  1 kg potato
  50 g butter + 100 ml milk or 3 tbsp oil

recipe leek soup makes 3 portions
  1 l stock
  400 g leek or 3 onion
  300 g mash
  10 g parsley or nothing

recipe lentil pie makes 3 portions
  500 ml stock
  250 g lentils
  1 tbsp Worcester sauce or 20 g gravy powder or 5 g salt
  600 g mash

recipe crumble makes 4 portions
  4 apple
  150 g flour or 150 g oats
  100 g butter
  75 g sugar

diner Ada excludes nothing
diner Bert excludes chicken, fish
diner Chandra excludes milk
diner Dot excludes wheat
diner Emeka excludes nothing
diner Flo excludes potato
