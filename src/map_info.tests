const utm = "UTM, 1, 1, 600000, 9500000, 30, 20, 21, South, WGS-84"

expect is_same_grid(
  utm,
  "utm,1.0,1.0,6.0e+05,9500000.000,\n 3.0e+001,20,21,South,WGS-84,units=Meters",
)

expect not is_same_grid(utm, utm.replace("600000", "600030"))
expect not is_same_grid(utm, utm.replace("South", "North"))
expect not is_same_grid(utm, utm + ", rotation=12")

expect pixel_area(utm) == 600.0
expect pixel_area(utm + ", units=Meters") == 600.0
expect pixel_area(utm + ", units = Feet") is none
expect pixel_area("Geographic Lat/Lon, 1, 1, -55, -4, 0.00027, 0.00027, WGS-84") is none
expect pixel_area("Arbitrary, 1, 1, 0, 0, 1, 1") is none
expect pixel_area(utm.replace("30", each("0", "-30", "1e300", "wide"))) is none
expect pixel_area("UTM, 1, 1") is none
