today 2027-01-11
pantry
  500 g leek, use by 2027-01-20
  250 g butter
  1 l oil
orders
  Ada: soup
  Bo: soup or apple
