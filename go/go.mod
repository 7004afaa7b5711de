module foodbank

go 1.22
