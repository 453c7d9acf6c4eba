module startuporder

go 1.23
