# Wheat Grades at the Margin

Grades and prices wheat from a buyer's table, and compares that with the farm's older estimator,
which is in legacy/.
