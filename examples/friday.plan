Covered 8 of 9 meals.

NOT COVERED
  Flo: leek soup or lentil pie
    excluded: potato

BATCHES, in cooking order
  Batch 1: stock, makes 2 l
    2  stock cube
    * stock cube instead of chicken
  Batch 2: stock, makes 2 l
    400 g  chicken
  Batch 3: mash, makes 1 kg
     1 kg  potato
    45 ml  oil
    * oil instead of butter + milk
  Batch 4: leek soup, makes 3
      1 l  stock (batch 2)
    400 g  leek
    300 g  mash (batch 3)
    * nothing instead of parsley
  Batch 5: lentil pie, makes 3
    500 ml  stock (batch 1)
     250 g  lentils
       5 g  salt
     600 g  mash (batch 3)
    * salt instead of Worcester sauce
  Batch 6: crumble, makes 4
        4  apple
    150 g  oats
    100 g  butter
     75 g  sugar
    * oats instead of flour

MEALS, each only from the batch that's named
  Ada      1 lentil pie (batch 5)
  Bert     1 lentil pie (batch 5)
  Chandra  1 leek soup (batch 4)
  Dot      1 leek soup (batch 4)
  Emeka    1 lentil pie (batch 5)
  Ada      1 crumble (batch 6)
  Chandra  1 apple
           * apple instead of crumble
  Dot      1 crumble (batch 6)

PICKING LIST
      5  apple       leaves 0
  100 g  butter      leaves 20 g
  400 g  chicken     leaves 0 g
  400 g  leek        leaves 0 g
  250 g  lentils     leaves 250 g
  150 g  oats        leaves 350 g
  45 ml  oil         leaves 205 ml
   1 kg  potato      leaves 500 g
    5 g  salt        leaves 495 g
      2  stock cube  leaves 2
   75 g  sugar       leaves 925 g

LEFTOVERS
  1.5 l  stock (batch 1)
    1 l  stock (batch 2)
  100 g  mash (batch 3)
      1  leek soup (batch 4)
      2  crumble (batch 6)

NO RECORDED CONTENTS, so used in no meal
  gravy powder
