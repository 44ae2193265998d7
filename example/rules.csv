mix,run_loads,run_m3,final_age,latest_age,cubes,min_result,consecutive,min_mean
C30/37,3,24,28,30,2,33,3,38
C40/50,2,,28,30,2,46,,
