# A violin in the usual tuning, with two octaves on each string.
#
# length  the open string, in mm
# finger  the carriage's speed, in mm/s
# wheel   the top speed of the bow wheel's rim, in mm/s
# spin    how quickly the rim changes speed, in mm/s each second
# drop    the time to lower the wheel onto the string, in ms

string G3 to G5  length 328  finger 1000  wheel 600  spin 4000  drop 10
string D4 to D6  length 328  finger 1000  wheel 600  spin 4000  drop 10
string A4 to A6  length 328  finger 1000  wheel 600  spin 4000  drop 10
string E5 to E7  length 328  finger 1000  wheel 600  spin 4000  drop 10
