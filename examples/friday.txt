pantry
  400 g chicken
  4 stock cube
  500 g carrot
  2 onion
  400 g leek
  1.5 kg potato
  500 g lentils
  120 g butter
  1 l milk
  250 ml oil
  150 ml Worcester sauce
  200 g gravy powder
  500 g salt
  5 apple
  1 kg flour
  500 g oats
  1 kg sugar

orders
  Ada: lentil pie or leek soup
  Bert: lentil pie
  Chandra: leek soup
  Dot: leek soup or lentil pie
  Emeka: lentil pie or leek soup
  Flo: leek soup or lentil pie
  Ada: crumble or apple
  Chandra: crumble or apple
  Dot: crumble
