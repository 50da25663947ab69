today 2027-01-12
pantry
  3 apple
orders
  Ada: soup + apple
  Bo: soup
