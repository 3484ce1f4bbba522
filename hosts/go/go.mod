module couriercash

go 1.22
