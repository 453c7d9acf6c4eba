package main

import "os"

type Namer interface{ Name() string }
type laptop struct{}

func (laptop) Name() string { return model }

var device Namer = laptop{}
var banner = "Settings for " + device.Name()
var model = os.Getenv("MODEL")

func main() { println(banner, current.Brightness) }
