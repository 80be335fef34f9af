module backoffice

go 1.24
