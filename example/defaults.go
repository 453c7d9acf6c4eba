package main

type Settings struct{ Brightness int }

var defaults Settings

func init() { defaults.Brightness = 70 }
